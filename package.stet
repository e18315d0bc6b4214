stet 56 sha384:658c0ceddce032c2ec93ad0d6c2df790ca35b82e3f3ce2910de0543e517042ed50e513aa28f6096ac7d51be6bb79e9c1

// The sites that the page may load from or send to. It checks each address against this as it runs (stet doc NEEDS, Pages).
limits site
  may connect to self

  // A ranking depends on what's in the unclaimed bags, so the passenger's screens can't ask for one.
  only site/src/desk/matches may use site/src/rules/unclaimed.rank_for_agent
  only site/src/desk/desk may use site/src/desk/matches.stet

ui site/
