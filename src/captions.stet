// Checks that each figure has a number of its own, and a caption that gives it.
import unicode
import ./drawings { DrawingSet, Figure, Sheet }
import ./findings { Finding, none_depends_on_scale }
import ./names { Number, as_printed }
import ./office { Office }

pub spec fn figure_count(set: DrawingSet) -> Int { set.sheets.sum(sheet => sheet.figures.size) }

spec fn times_numbered(sheets: [Sheet], number: Number) -> Int {
  sheets.sum(sheet => sheet.figures.count(figure => figure.number == number))
}

spec fn is_captioned(office: Office, set: DrawingSet, figure: Figure) -> Bool {
  is_wanted = office.captions_lone_figure or figure_count(set) != 1
  caption = figure.caption else return not is_wanted
  is_wanted
    and any prefix in office.caption_prefixes { gives_number(caption.text, prefix, figure.number) }
}

pub spec fn figures_are_named(office: Office, set: DrawingSet, sheet: Sheet) -> Bool {
  every figure in sheet.figures {
    times_numbered(set.sheets, figure.number) <= 1 and is_captioned(office, set, figure)
  }
}

// How many figures a set has, in all and with each number.
pub type FigureIndex { total: Int, counts: Map<Number, Int> }

pub spec fn FigureIndex.is_of(self, set: DrawingSet) -> Bool {
  @total == figure_count(set) and every number: Number {
    has_count(@counts, number, times_numbered(set.sheets, number))
  }
}

// A Map's count stops at the largest Int.
spec fn has_count(counts: Map<Number, Int>, number: Number, count: Int) -> Bool {
  (counts.get(number) else 0) == min(count, Int.max_value())
}

pub fn FigureIndex.new(set: DrawingSet) -> FigureIndex {
  claim result.is_of(set)

  var counts = Map<Number, Int>()
  for _sheet_at, sheet in set.sheets {
    spec earlier = set.sheets[.._sheet_at]

    invariant every number: Number { has_count(counts, number, times_numbered(earlier, number)) }

    for _at, figure in sheet.figures {
      invariant every number: Number {
        here = sheet.figures[.._at].count(each => each.number == number)
        has_count(counts, number, times_numbered(earlier, number) + here)
      }

      counts.increment(figure.number)
    }
  }

  FigureIndex { total: set.sheets.sum(sheet => sheet.figures.size), counts }
}

pub fn FigureIndex.check_sheet(self, office: Office, sheet: Sheet) -> List<Finding> {
  claim none_depends_on_scale(result)
  claim every set: DrawingSet {
    if @is_of(set) { result.is_empty() == figures_are_named(office, set, sheet) }
  }

  repeated = sheet.figures.filter(figure => @counts.get(figure.number) is some(count) and count > 1)
  repeated.map(figure => Finding.repeated_figure(figure.number))
    + sheet.figures.filter_map(figure => @check_caption(office, figure))
}

fn FigureIndex.check_caption(self, office: Office, figure: Figure) -> Finding? {
  claim every set: DrawingSet {
    if @is_of(set) { (result is none) == is_captioned(office, set, figure) }
  }

  if @total == 1 and not office.captions_lone_figure {
    return if figure.caption is none { none } else { :unwanted_caption(figure.number) }
  }

  caption = figure.caption else return :no_caption(figure.number)
  if office.caption_prefixes.any(prefix => gives_number(caption.text, prefix, figure.number)) {
    return none
  }

  :wrong_caption(figure.number, caption.text, "{office.caption_prefixes[0]} {figure.number}")
}

// More words may follow the number, as in "FIG. 1 PRIOR ART".
fn gives_number(caption: Str, prefix: Str, number: Str) -> Bool {
  printed = from_first_ink(caption)
  after_prefix = printed.strip_prefix(from_first_ink(prefix)) else return false
  after_number = unicode.trim(after_prefix).strip_prefix(number) else return false
  (attached, _) = unicode.split_prefix_where(after_number, char => not char.is_space())
  attached.is_empty()
}

// A space at the end stays, since by the prefix "FIG. " an office asks for one before the number.
fn from_first_ink(text: Str) -> Text {
  printed = as_printed(text)
  (_, rest) = unicode.split_prefix_where(printed, char => char.is_space())
  rest
}
