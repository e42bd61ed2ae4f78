{
  "tablets": ["mechanic"],
  "priorities": ["repair"],
  "parts": {"tyres": ["road", "sand"], "brakes": ["push", "extended"]},
  "rules": [
    {
      "type": "table",
      "name": "the brakes reach the tyres",
      "parts": ["tyres", "brakes"],
      "rows": [
        ["road", ["push", "extended"]],
        ["sand", "extended"]
      ]
    }
  ],
  "chairs": {
    "Mafraq 9": {"tyres": "sand", "brakes": "push"},
    "Karak 5": {"tyres": "sand", "brakes": "push"}
  }
}
