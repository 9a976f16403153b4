// Cross-checks section views with the lines that they're taken along, across all the sheets.
import ./drawings { Cut, DrawingSet, Figure, SectionLine, Sheet }
import ./findings { Finding, none_depends_on_scale }

spec fn has_line_for(figure: Figure, cut: Cut) -> Bool {
  figure.number == cut.figure and figure.section_lines.any(line => line.name == cut.line)
}

spec fn is_marked(set: DrawingSet, cut: Cut) -> Bool {
  any sheet in set.sheets {
    any figure in sheet.figures { has_line_for(figure, cut) }
  }
}

spec fn is_shown(set: DrawingSet, cut: Cut) -> Bool {
  any sheet in set.sheets {
    any figure in sheet.figures { figure.number != cut.figure and figure.section_of == cut }
  }
}

// Whether the figure's section lines are shown in other figures, and its own is marked on another.
pub spec fn is_matched(set: DrawingSet, figure: Figure) -> Bool {
  figure.section_lines.all(line => is_shown(set, Cut { figure: figure.number, line: line.name }))
    and (if figure.section_of is some(cut) {
      cut.figure != figure.number and is_marked(set, cut)
    } else {
      true
    })
}

spec fn have_distinct_names(lines: [SectionLine]) -> Bool {
  every i, first in lines {
    every j, second in lines { i == j or first.name != second.name }
  }
}

pub spec fn sections_match(set: DrawingSet, sheet: Sheet) -> Bool {
  every figure in sheet.figures {
    is_matched(set, figure) and have_distinct_names(figure.section_lines)
  }
}

// The cuts that are marked by a line, and those that are shown by a view.
pub type SectionIndex { marked: Set<Cut>, shown: Set<Cut> }

pub spec fn SectionIndex.is_of(self, set: DrawingSet) -> Bool {
  every cut: Cut {
    @marked.has(cut) == is_marked(set, cut) and @shown.has(cut) == is_shown(set, cut)
  }
}

pub fn SectionIndex.new(set: DrawingSet) -> SectionIndex {
  claim result.is_of(set)

  figures = set.sheets.flat_map(sheet => sheet.figures)
  marked = figures.flat_map(marked_cuts)
  shown = figures.filter_map(shown_cut)
  prove every sheet in set.sheets {
    every figure in sheet.figures { figures.has(figure) }
  }

  prove every cut in marked { is_marked(set, cut) }
  prove every cut in shown { is_shown(set, cut) }
  prove every figure in figures {
    every cut: Cut {
      if has_line_for(figure, cut) { marked.has(cut) }
    }
  }

  SectionIndex { marked: Set.of(marked), shown: Set.of(shown) }
}

fn marked_cuts(figure: Figure) -> List<Cut> {
  claim every cut: Cut { result.has(cut) == has_line_for(figure, cut) }

  figure.section_lines.map(line => Cut { figure: figure.number, line: line.name })
}

fn shown_cut(figure: Figure) -> Cut? {
  cut = try figure.section_of
  if cut.figure == figure.number { none } else { cut }
}

pub fn SectionIndex.check_sheet(self, sheet: Sheet) -> List<Finding> {
  claim none_depends_on_scale(result)
  claim every set: DrawingSet {
    if @is_of(set) { result.is_empty() == sections_match(set, sheet) }
  }

  sheet.figures.flat_map(figure => @check_figure(figure) + repeated_lines(figure))
}

fn SectionIndex.check_figure(self, figure: Figure) -> List<Finding> {
  claim none_depends_on_scale(result)
  claim every set: DrawingSet {
    if @is_of(set) { result.is_empty() == is_matched(set, figure) }
  }

  unshown = marked_cuts(figure).filter(cut => not @shown.has(cut))
  var findings = unshown.map(cut => Finding.no_section_view(cut))
  cut = figure.section_of else return findings
  if cut.figure == figure.number {
    findings.push(:section_of_itself(figure.number))
  } else if not @marked.has(cut) {
    findings.push(:no_section_line(figure.number, cut))
  }

  findings
}

fn repeated_lines(figure: Figure) -> List<Finding> {
  claim none_depends_on_scale(result)
  claim result.is_empty() == have_distinct_names(figure.section_lines)

  var seen = Set<Cut>(), findings = List<Finding>()
  for _at, cut in marked_cuts(figure) {
    spec done = figure.section_lines[.._at]

    invariant every each: Cut {
      seen.has(each) == (each.figure == figure.number and done.any(line => line.name == each.line))
    }

    invariant findings.is_empty() == have_distinct_names(done)

    if not seen.add(cut) { findings.push(:repeated_section_line(cut)) }
  }

  findings
}
