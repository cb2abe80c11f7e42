import json
import test_tabs { css, open_blank_tab }
import ../describing/example { checkout }
import ../helpers/steps { enter }
import ../project { Project }

with test_tabs

fn saved_checkout(name: Str) -> Text {
  json.encode(Project { feature: checkout() }).replace("Checkout", name)
}

test "however saved work is damaged, the rest opens, and that part can still be downloaded" {
  set_time_limit(2m)
  whole = saved_checkout("Second")
  (damaged, is_json) = each(
    (whole.replace(`"id":2,`, `"id":3,`), true),
    (whole.replace(`"high":4999`, `"high":5000`), true),
    (whole.replace("unknown", "flaky"), true),
    (whole.replace(`"minutes":180`, `"minutes":-1`), true),
    (Text("null"), true),
    (Text(whole[..whole.size / 2]), false),
  )

  (first, third) = (saved_checkout("First"), saved_checkout("Third"))
  saved = "\{\"projects\":[[1,{first}],[2,{damaged}],[3,{third}]],\"next_id\":4}"
  tab = open_blank_tab()
  tab.store(:local, "projects", saved)
  tab.visit("/")

  // Saving something else mustn't write over it.
  enter(tab, "What are you testing?", "Fourth")
  tab.visit("/")
  expect tab.texts(css(".saved a")).join(" ")
    == if is_json { "First Third Fourth" } else { "Fourth" }
  tab.click("Download unreadable work 1")
  expect tab.downloads()[0].body.utf8_lossy() == if is_json { damaged } else { saved }

  tab.click("Delete unreadable work 1")
  tab.click("Delete")
  tab.reload()
  expect not tab.is_visible("Some saved work couldn't be read") and tab.is_visible("Fourth")
}
