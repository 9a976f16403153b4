{
  "parts": [
    {"number": "10", "name": "housing"},
    {"number": "12", "name": "lever"}
  ],
  "sheets": [
    {
      "paper": {"width": 210, "height": 297},
      "figures": [
        {
          "number": "1",
          "box": {"left": 60, "top": 50, "right": 160, "bottom": 150},
          "caption": {
            "text": "FIG. 1", "letter_height": 5,
            "box": {"left": 100, "top": 170, "right": 120, "bottom": 175}
          },
          "labels": [
            {
              "number": "10", "part": "housing", "letter_height": 4,
              "box": {"left": 40, "top": 60, "right": 47, "bottom": 64},
              "pointers": [[{"x": 47, "y": 62}, {"x": 70, "y": 70}]]
            },
            {
              "number": "12", "part": "lever", "letter_height": 4,
              "box": {"left": 40, "top": 90, "right": 47, "bottom": 94},
              "pointers": [[{"x": 47, "y": 92}, {"x": 55, "y": 92}, {"x": 95, "y": 110}]]
            }
          ]
        }
      ]
    }
  ]
}
