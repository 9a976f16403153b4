// Puts a sheet's pointer lines in one list, for the checks that compare them with other things.
import ./drawings { Label, Sheet, Subject }
import ./geometry { Line, Rect, Segment, line_bounds, pieces, segments }

// Where a pointer line is listed on its sheet. Numbers wouldn't do, since one may be drawn twice.
pub data Listing { figure: Size, label: Size, line: Size }

pub spec fn Listing.is_on(self, sheet: Sheet) -> Bool {
  @figure < sheet.figures.size
    and @label < sheet.figures[@figure].labels.size
    and @line < sheet.figures[@figure].labels[@label].pointers.size
}

pub spec fn Listing.label_on(self, sheet: Sheet) -> Label {
  require @is_on(sheet)

  sheet.figures[@figure].labels[@label]
}

pub spec fn Listing.line_on(self, sheet: Sheet) -> Line {
  require @is_on(sheet)

  @label_on(sheet).pointers[@line]
}

// Every pair of these is compared, so one more stored field slows a crowded sheet noticeably.
pub type Pointer {
  pub readonly subject: Subject,
  pub readonly label: (Int, Int),
  pub readonly listing: ProofOnly<Listing>,
  pub readonly label_box: Rect,
  pub readonly segments: List<Segment>,
  pub readonly box: Rect,
}
  claim @label == (@listing.figure, @listing.label)
  claim every segment in @segments { @box.holds(segment) }

pub fn all_pointers(sheet: Sheet) -> List<Pointer> {
  claim are_all_listed(result, sheet)

  var pointers = List<Pointer>()
  for figure_at, figure in sheet.figures {
    for label_at, label in figure.labels {
      for line_at, line in label.pointers {
        spec here = Listing { figure: figure_at, label: label_at, line: line_at }

        invariant are_listed_before(pointers, sheet, here)

        pointers.push(Pointer {
          subject: :pointer(figure.number, label.number),
          label: (figure_at, label_at),
          listing: proof_only(here),
          label_box: label.box,
          segments: segments(line),
          box: line_bounds(line),
        })
      }
    }
  }

  pointers
}

spec fn Listing.is_before(self, other: Listing) -> Bool {
  @figure < other.figure
    or (@figure == other.figure and @label < other.label)
    or (@figure == other.figure and @label == other.label and @line < other.line)
}

spec fn Pointer.is_on(self, sheet: Sheet) -> Bool {
  @listing.is_on(sheet)
    and @segments == pieces(@listing.line_on(sheet))
    and @label_box == @listing.label_on(sheet).box
}

// Whether these are the sheet's pointer lines that are listed before `end`, each once.
spec fn are_listed_before(pointers: [Pointer], sheet: Sheet, end: Listing) -> Bool {
  (every pointer in pointers { pointer.is_on(sheet) and pointer.listing.is_before(end) })
    and (every listing: Listing {
      if listing.is_on(sheet) and listing.is_before(end) {
        any pointer in pointers { pointer.listing == listing }
      }
    })
    and (every i, first in pointers {
      every j, second in pointers { i == j or first.listing != second.listing }
    })
}

pub spec fn are_all_listed(pointers: [Pointer], sheet: Sheet) -> Bool {
  are_listed_before(pointers, sheet, Listing { figure: sheet.figures.size, label: 0, line: 0 })
}
