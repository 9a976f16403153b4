// Puts together the checks of a sheet's pointer lines, leaving out any that the office doesn't ask
// for.
import ./crossings { check_crossings, has_crossing }
import ./drawings { Sheet }
import ./findings { Finding, none_depends_on_scale }
import ./obscuring { check_obscuring, has_obscured_lettering }
import ./office { Office }
import ./pointer_ends { has_bare_label, lines_link_labels, missing_pointers, stray_pointers }
import ./pointer_list { all_pointers }

pub spec fn is_clearly_labeled(office: Office, sheet: Sheet) -> Bool {
  not has_bare_label(sheet)
    and lines_link_labels(sheet)
    and (office.allows_crossing_pointers or not has_crossing(sheet))
    and (office.allows_obscured_lettering or not has_obscured_lettering(sheet))
}

pub fn check_pointers(office: Office, sheet: Sheet) -> List<Finding> {
  claim none_depends_on_scale(result)
  claim result.is_empty() == is_clearly_labeled(office, sheet)

  var findings = missing_pointers(sheet) + stray_pointers(sheet)
  pointers = all_pointers(sheet)
  if not office.allows_crossing_pointers { findings += check_crossings(sheet, pointers) }
  if not office.allows_obscured_lettering { findings += check_obscuring(sheet, pointers) }
  findings
}
