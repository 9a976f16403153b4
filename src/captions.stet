// Checks that each figure has a number of its own, and a caption that gives it.
import unicode
import ./drawings { DrawingSet, Figure, Number, Sheet }
import ./findings { Finding }
import ./office { Office }

// How many figures a set has, in all and with each number.
pub type FigureIndex { total: Int, counts: Map<Number, Int> }

pub fn FigureIndex.new(set: DrawingSet) -> FigureIndex {
  var counts = Map<Number, Int>()
  for sheet in set.sheets {
    for figure in sheet.figures { counts.increment(figure.number) }
  }

  FigureIndex { total: set.sheets.sum(sheet => sheet.figures.size), counts }
}

pub fn FigureIndex.check_sheet(self, office: Office, sheet: Sheet) -> List<Finding> {
  repeated = sheet.figures.filter(figure => @counts.get(figure.number) is some(count) and count > 1)
  repeated.map(figure => Finding.repeated_figure(figure.number))
    + sheet.figures.filter_map(figure => @check_caption(office, figure))
}

fn FigureIndex.check_caption(self, office: Office, figure: Figure) -> Finding? {
  if @total == 1 and not office.captions_lone_figure {
    return if figure.caption is none { none } else { :unwanted_caption(figure.number) }
  }

  caption = figure.caption else return :no_caption(figure.number)
  if office.caption_prefixes.any(prefix => gives_number(caption.text, prefix, figure.number)) {
    return none
  }

  :wrong_caption(figure.number, caption.text, "{office.caption_prefixes[0]} {figure.number}")
}

// More words may follow the number, as in "FIG. 1 PRIOR ART".
fn gives_number(caption: Str, prefix: Str, number: Str) -> Bool {
  after_prefix = unicode.trim(caption).strip_prefix(prefix) else return false
  after_number = unicode.trim(after_prefix).strip_prefix(number) else return false
  (attached, _) = unicode.split_prefix_where(after_number, char => not char.is_space())
  attached.is_empty()
}
