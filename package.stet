stet 56 sha384:658c0ceddce032c2ec93ad0d6c2df790ca35b82e3f3ce2910de0543e517042ed50e513aa28f6096ac7d51be6bb79e9c1

// The sites that the page may load from or send to. It checks each address against this as it runs (stet doc NEEDS, Pages).
limits site
  may connect to self

  // Two files can read what's in the unclaimed bags, and the only way to them is through the desk.
  // Each line names a whole file or folder, so that it covers a function that's added later.
  only site/src/rules/unclaimed may use site/src/rules/ranking.stet
  only site/src/desk/matches may use site/src/rules/unclaimed.stet
  only site/src/desk/desk may use site/src/desk/matches.stet
  only site/src/app, site/src/desk/ may use site/src/desk/

  // Her screens get her own report from form/, and have no way to the others.
  only site/src/form/report, site/src/form/entering, site/src/form/filing, site/src/desk/ may use site/src/cabinet.stet

  // Only an agent decides about a bag, or erases a report without keeping it.
  only site/src/desk/casework may use site/src/rules/register.Register.set_not_hers
  only site/src/desk/casework may use site/src/rules/register.Register.give
  only site/src/desk/casework may use site/src/rules/register.Register.release
  only site/src/desk/casework may use site/src/rules/register.Register.send
  only site/src/desk/casework may use site/src/rules/register.Register.deliver
  only site/src/desk/casework may use site/src/rules/register.Register.erase
  only site/src/desk/casework may use site/src/form/filing.erase
  only site/src/form/filing may use site/src/form/report.erase_from_storage

ui site/
