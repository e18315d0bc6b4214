// The register as the desk sees it.
import ../cabinet
import ../report

// It includes the report on the form, as it now stands.
pub live register = {
  var all = copy cabinet.register
  all.keep(report.current)
  all
}
