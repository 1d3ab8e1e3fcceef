// The button with which a reader reports a passage or a thread, and the mark that then replaces it.
import icons { Icon }
import widgets/menus { Menu, MenuItem }
import ../../src/reports { ReportMark }
import ../../src/state { Reason }

// `subject` names it for a screen reader.
pub view ReportMenu(id: Str, number: Int, mark: ReportMark, subject: Str) {
  match mark {
    :reportable => <Menu class="ghost small report" aria-label="Report {subject}">
      view label() { <Icon name={icons.flag}/>"Report" }
      for reason in Reason.all {
        <MenuItem on.click={await Server.reports.report(id, number, reason)}>
          {reason.label}
        </MenuItem>
      }
    </Menu>
    :reported => <span class="badge warning reported">"Reported"</span>
    :unreportable => {}
  }
}
