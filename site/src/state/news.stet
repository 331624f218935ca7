// What the latest edit did, for the note under the map.
import ../rules/report

pub var latest: Text = report.welcome

pub fn say(words: Str) { @latest = words }
