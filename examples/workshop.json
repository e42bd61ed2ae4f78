{
  "tablets": ["fitter", "mechanic", "front desk"],
  "priorities": ["posture", "mechanics", "preference"],
  "parts": {
    "frame": ["narrow", "standard", "wide"],
    "seat width": "mm",
    "hip width": "mm",
    "tyres": ["road", "sand"],
    "brakes": ["push", "extended"],
    "colour": ["black", "red", "green"]
  },
  "rider": ["hip width"],
  "rules": [
    {
      "type": "table",
      "name": "the seat fits the frame",
      "parts": ["frame", "seat width"],
      "rows": [
        ["narrow",   {"min": 340, "max": 400}],
        ["standard", {"min": 380, "max": 460}],
        ["wide",     {"min": 440, "max": 520}]
      ]
    },
    {
      "type": "table",
      "name": "the brakes reach the tyres",
      "parts": ["tyres", "brakes"],
      "rows": [
        ["road", ["push", "extended"]],
        ["sand", "extended"]
      ]
    },
    {
      "type": "limit",
      "name": "room at the hips",
      "add": ["seat width"],
      "subtract": ["hip width"],
      "min": 10,
      "max": 80
    }
  ],
  "chairs": {
    "Irbid 17": {
      "frame": "standard", "seat width": 400, "hip width": 380,
      "tyres": "road", "brakes": "push", "colour": "black"
    },
    "Zarqa 4": {
      "frame": "narrow", "seat width": 360, "hip width": 330,
      "tyres": "road", "brakes": "extended", "colour": "black"
    }
  }
}
