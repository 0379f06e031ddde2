// Steps that several page tests share.
import test_tabs { BrowserTab }

// Pours at each sinkhole, watches each spring and skips the wait.
pub fn run_trial(tab: BrowserTab, sinkholes: [Str], springs: [Str]) {
  for sinkhole in sinkholes { tab.click("Pour at {sinkhole}") }
  for spring in springs { tab.click("Watch {spring}") }
  tab.click("Pour the dye")
  tab.click("Skip to the end")
}
