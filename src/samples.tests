// Rules and choices that several modules' tests share.
import json
import ./compatibility { Rule }
import ./parts { Choices }
import ./workshop { Workshop }

pub fn choices(text: Str) -> Choices { json.decode_strict<Choices>(text) }

pub fn seat_fits_frame() -> Rule {
  json.decode_strict<Rule>("""
    \{"type": "table", "name": "seat fits frame", "parts": ["frame", "seat"], "rows": [
      ["narrow", \{"min": 340, "max": 400}],
      [["standard", "wide"], \{"min": 380, "max": 460}],
      ["wide", \{"min": 440, "max": 520}]]}
    """)
}

pub fn hip_room() -> Rule {
  json.decode_strict<Rule>(
    `{"type":"limit","name":"hip room","add":["seat"],"subtract":["hips"],"min":10,"max":80}`
  )
}

pub const workshop_file: Str = embed "../examples/workshop.json"

pub fn sample_workshop() -> Workshop { Workshop.read(workshop_file) }

pub const day_file: Str = embed "../examples/day.json"
