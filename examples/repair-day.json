[
  {"at": "09:00", "tablet": "mechanic", "do": "bundle", "name": "long levers",
   "chair": "Mafraq 9", "priority": "repair", "choices": {"brakes": "extended"}}
]
