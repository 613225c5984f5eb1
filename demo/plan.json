{
  "pins": [
    {
      "name": "VBUS",
      "max_volts": 8000,
      "levels": [4000, 8000],
      "polarities": ["positive", "negative"],
      "count": 2
    },
    {
      "name": "D+",
      "max_volts": 2000,
      "levels": [2000],
      "polarities": ["negative", "positive"],
      "count": 2,
      "sequence": "grouped"
    }
  ]
}
