{
  "name": "Sample office",
  "papers": [{"width": 210, "height": 297}, {"width": 215.9, "height": 279.4}],
  "margins": {"top": 25, "left": 25, "right": 15, "bottom": 10},
  "min_letter_height": 3.2
}
