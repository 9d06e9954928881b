[
  { "client": "Alder", "rate": 0.16, "per": "word", "of": "source",
    "hyphens": "split", "repeat_discount": 70 },
  { "client": "Birke", "rate": 1.35, "per": "line", "of": "source",
    "characters": 55, "round_up_to": 1 },
  { "client": "Cedro", "rate": 36, "per": "page", "of": "translation",
    "characters": 1500, "spaces": "ignored" }
]
