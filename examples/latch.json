{
  "parts": [
    {"number": "10", "name": "housing"},
    {"number": "12", "name": "lever"},
    {"number": "14", "name": "spring"},
    {"number": "16", "name": "pivot pin"}
  ],
  "sheets": [
    {
      "paper": {"width": 210, "height": 297},
      "figures": [
        {
          "number": "1",
          "box": {"left": 60, "top": 50, "right": 160, "bottom": 150},
          "caption": {
            "text": "FIG. 1", "letter_height": 5,
            "box": {"left": 100, "top": 170, "right": 120, "bottom": 175}
          },
          "labels": [
            {
              "number": "10", "part": "housing", "letter_height": 4,
              "box": {"left": 40, "top": 60, "right": 47, "bottom": 64},
              "pointers": [[{"x": 47, "y": 62}, {"x": 70, "y": 70}]]
            },
            {
              "number": "12", "part": "lever", "letter_height": 4,
              "box": {"left": 40, "top": 90, "right": 47, "bottom": 94},
              "pointers": [[{"x": 47, "y": 92}, {"x": 55, "y": 92}, {"x": 95, "y": 110}]]
            }
          ],
          "section_lines": [
            {"name": "A-A", "points": [{"x": 110, "y": 45}, {"x": 110, "y": 155}]}
          ]
        }
      ],
      "texts": [
        {"text": "A", "letter_height": 4, "box": {"left": 112, "top": 42, "right": 116, "bottom": 46}},
        {"text": "A", "letter_height": 4, "box": {"left": 112, "top": 154, "right": 116, "bottom": 158}}
      ]
    },
    {
      "paper": {"width": 210, "height": 297},
      "figures": [
        {
          "number": "2",
          "section_of": {"figure": "1", "line": "A-A"},
          "box": {"left": 80, "top": 50, "right": 200, "bottom": 150},
          "caption": {
            "text": "FIG. 2", "letter_height": 5,
            "box": {"left": 130, "top": 170, "right": 150, "bottom": 175}
          },
          "labels": [
            {
              "number": "14", "letter_height": 2.8,
              "box": {"left": 60, "top": 60, "right": 65, "bottom": 63},
              "pointers": [[{"x": 65, "y": 62}, {"x": 100, "y": 80}]]
            }
          ]
        }
      ]
    },
    {
      "paper": {"width": 210, "height": 297},
      "figures": [
        {
          "number": "3",
          "section_of": {"figure": "1", "line": "B-B"},
          "box": {"left": 60, "top": 50, "right": 160, "bottom": 150},
          "caption": {
            "text": "FIG. 3", "letter_height": 5,
            "box": {"left": 100, "top": 170, "right": 120, "bottom": 175}
          },
          "labels": [
            {
              "number": "12", "part": "spring", "letter_height": 4,
              "box": {"left": 40, "top": 60, "right": 47, "bottom": 64},
              "pointers": [[{"x": 47, "y": 62}, {"x": 90, "y": 100}]]
            },
            {
              "number": "18", "letter_height": 4,
              "box": {"left": 40, "top": 90, "right": 47, "bottom": 94},
              "pointers": [[{"x": 47, "y": 92}, {"x": 90, "y": 70}]]
            }
          ]
        }
      ]
    }
  ]
}
