{
  "room": {"width": 700, "depth": 550, "height": 290},
  "limits": {"max_distance": 550, "max_turn": 90, "classmates_percent": 75},
  "teacher": {"x": 230, "y": 40, "eye_height": 148},
  "board": {"on": {"wall": "front", "from": 290, "to": 470, "bottom": 90, "top": 200}},
  "windows": [
    {"name": "the yard window", "on": {"wall": "front", "from": 40, "to": 120, "bottom": 100, "top": 220}},
    {"name": "the road window", "on": {"wall": "right", "from": 150, "to": 300, "bottom": 100, "top": 220}, "bright": false}
  ],
  "obstacles": [
    {"name": "the pillar", "x": 550, "y": 390, "width": 30, "depth": 30},
    {"name": "the table", "x": 165, "y": 205, "width": 30, "depth": 40, "top": 92}
  ],
  "seats": [
    {"name": "A", "x": 150, "y": 260, "facing": 70},
    {"name": "B", "x": 200, "y": 380, "facing": 40},
    {"name": "C", "x": 320, "y": 440},
    {"name": "D", "x": 450, "y": 400, "facing": 330},
    {"name": "E", "x": 520, "y": 290, "facing": 290},
    {"name": "F", "x": 520, "y": 170, "facing": 260},
    {"name": "G", "x": 610, "y": 460, "facing": 320}
  ],
  "pupils": [
    {"name": "Asha", "seat": "A", "eye_height": 88},
    {"name": "Bikash", "seat": "B", "eye_height": 108},
    {"name": "Dolma", "seat": "C", "eye_height": 98},
    {"name": "Kiran", "seat": "D", "eye_height": 102, "max_distance": 400},
    {"name": "Maya", "seat": "F", "eye_height": 96},
    {"name": "Pasang", "seat": "G", "eye_height": 104}
  ]
}
