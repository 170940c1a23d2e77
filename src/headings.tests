test kind_of {
  "Rainfall 2027 (mm)"     => :rain_log
  "**History:**"           => :history
  "January 2027"           => :period
  "Rain log, Bengaluru"    => :misnamed("Rain")
  "History 2026"           => :misnamed("History")
  "Rain lily"              => :pot
  "History of the terrace" => :pot
}
