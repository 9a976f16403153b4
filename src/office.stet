// A patent office's rules for drawings, which the user supplies.
import json { Json }
import ./drawings { Paper }
import ./geometry { Distance, Length, Rect }
import ./names { Name }

pub data Margins { top: Distance, left: Distance, right: Distance, bottom: Distance }

pub type Prefixes = List<Name> where not it.is_empty(), "needs at least one prefix"

pub data Office {
  name: Name,
  papers: List<Paper>,
  margins: Margins,
  min_letter_height: Length,
  allows_crossing_pointers: Bool = false,
  allows_obscured_lettering: Bool = false,
  caption_prefixes: Prefixes = ["FIG.", "Fig."],
  captions_lone_figure: Bool = true,  // If false, a set's only figure must have no caption.
}
  where not papers.is_empty(), "needs at least one paper",
    papers.all(paper => margins.usable_area(paper) is not none),
    "has a paper that its margins cover"

pub Office is Json

// Unknown fields are refused, since a misspelled rule would go unchecked.
pub fn Office.from_json(source: [u8]) -> Office fails json.Error {
  json.decode_strict<Office>(source)
}

// The part of the paper that's inside the margins, or none if they cover it.
pub fn Margins.usable_area(self, paper: Paper) -> Rect? {
  claim (result is none) == (@left + @right >= paper.width or @top + @bottom >= paper.height)
  claim if result is some(usable) {
    usable.top == @top
      and usable.left == @left
      and usable.right + @right == paper.width
      and usable.bottom + @bottom == paper.height
  }

  (right, bottom) = (paper.width - @right, paper.height - @bottom)
  if right <= @left or bottom <= @top { return none }
  Rect { left: @left, top: @top, right, bottom }
}
