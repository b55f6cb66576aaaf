stet 56 sha384:658c0ceddce032c2ec93ad0d6c2df790ca35b82e3f3ce2910de0543e517042ed50e513aa28f6096ac7d51be6bb79e9c1

// The sites that the page may load from or send to. It checks each address against this as it runs (stet doc NEEDS, Pages).
limits site
  may connect to self
  // The display view is outside views/, so it can't read a rating, or draw a view that could.
  only site/src/app, site/src/views/ may use site/src/state.stet, site/src/views/
  only site/src/state may use Storage
  // Any other view replaces the club by a call that app.stet's claims cover.
  only site/src/state, site/src/views/backups may use site/src/state.replace_all

ui site/
