// Steps that several views' page tests share.
import json
import test_tabs { BrowserTab, open_tab }
import ../rules/draft { Draft }
import ../rules/trip { Trip }
import ../samples { sample_draft }
import ../workspace { Workspace }

pub fn open_with(sample: Trip, guidance: Draft = sample_draft) -> BrowserTab {
  tab = open_tab("/")
  saved = Workspace { draft: guidance, baseline: guidance, trips: [sample] }
  tab.store(:local, "travel-allowances", json.encode(saved))
  tab
}
