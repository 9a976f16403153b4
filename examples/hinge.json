{
  "not_references": ["type 316"],
  "sheets": [
    {
      "paper": {"width": 210, "height": 297},
      "figures": [
        {
          "number": "1",
          "box": {"left": 60, "top": 50, "right": 160, "bottom": 150},
          "caption": {
            "text": "FIG. 1", "letter_height": 5,
            "box": {"left": 100, "top": 170, "right": 120, "bottom": 175}
          },
          "labels": [
            {
              "number": "10", "letter_height": 4,
              "box": {"left": 30, "top": 60, "right": 37, "bottom": 64},
              "pointers": [[{"x": 37, "y": 62}, {"x": 70, "y": 62}]]
            },
            {
              "number": "12", "letter_height": 4,
              "box": {"left": 30, "top": 70, "right": 37, "bottom": 74},
              "pointers": [[{"x": 37, "y": 72}, {"x": 70, "y": 72}]]
            }
          ]
        }
      ]
    }
  ]
}
