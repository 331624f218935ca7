// Which of the page's three tabs is showing.
import ./hand
import ./rehearsal
import ./selection

pub type Tab = plan | sheet | survey

pub var tab = Tab.plan

pub fn show(chosen: Tab) {
  hand.let_go()
  rehearsal.stop()
  selection.clear()
  @tab = chosen
}
