[
  {"at": "09:00", "tablet": "mechanic", "do": "go_offline"},
  {"at": "09:10", "tablet": "mechanic", "do": "bundle", "name": "narrow frame",
   "chair": "Irbid 17", "priority": "mechanics", "choices": {"frame": "narrow", "colour": "red"}},
  {"at": "09:20", "tablet": "fitter", "do": "bundle", "name": "wider seat",
   "chair": "Irbid 17", "priority": "posture", "choices": {"seat width": 440, "hip width": 415}},
  {"at": "09:20", "tablet": "fitter", "do": "crash"},
  {"at": "09:30", "tablet": "front desk", "do": "bundle", "name": "lighter brakes",
   "chair": "Zarqa 4", "priority": "preference", "choices": {"brakes": "push"}},
  {"at": "09:40", "tablet": "mechanic", "do": "bundle", "name": "desert tyres",
   "chair": "Zarqa 4", "priority": "mechanics", "choices": {"tyres": "sand"}},
  {"at": "11:00", "tablet": "mechanic", "do": "go_online"},
  {"at": "13:00", "tablet": "front desk", "do": "withdraw", "name": "lighter brakes"}
]
