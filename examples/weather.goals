assume not rain or wet
  goal always-wet: wet
  assume rain
    goal gets-wet: wet
  assume rain and and
    goal typo: wet
  assume not wet
    goal stays-dry: not rain
