// Edits in every dialog, for the tests of what holds in all of them. A new dialog needs a row here.
import test_tabs { BrowserTab, css }
import ./example { example_plan }
import ./rules/courses { Course }
import ./rules/home { Home }
import ./rules/options { Choices }
import ./steps { fill }

// Each of these counts once its last button is pressed.
pub table DialogEdit | button: Str     | last_button: Str {
  title              | "Edit CHEM 110" | "Save course"
  credits            | "Edit CHEM 110" | "Save course"
  mode               | "Edit CHEM 110" | "Save course"
  fee                | "Edit CHEM 110" | "Save course"
  late_add           | "Edit CHEM 110" | "Save course"
  new_course         | "Add a course"  | "Save course"
  minimum            | "Edit terms"    | "Save terms"
  flat_rate          | "Edit terms"    | "Save terms"
  scholarship        | "Edit terms"    | "Save terms"
  option_name        | "Rename option" | "Save name"
  home_currency      | "Home currency" | "Save currency"
  new_student        | "File"          | "Replace this plan"
}

pub fn DialogEdit.begin(self, tab: BrowserTab) {
  tab.click(@button)
  match self {
    :title => tab.type("Title", "Chemistry")
    :credits => tab.type("Credits", "2.5")
    :mode => tab.type("Taught", "Online")
    :fee => tab.type("Course fee", "200")
    :late_add => tab.click("Added after the original registration")
    :new_course => tab.type("Code", "ART")
    :minimum => tab.type("Total credits", "15")
    :flat_rate => tab.type("Flat rate", "15000")
    :scholarship => tab.click("Remove scholarship 1")
    :option_name => tab.type("Name", "Wait")
    :home_currency => fill(tab, [("Code", "INR"), ("Rate", "83.1")])
    :new_student => tab.click("New student")
  }
}

pub fn DialogEdit.finish(self, tab: BrowserTab) {
  tab.click(@last_button)

  // The terms stop once, to show what another tab has changed.
  if tab.is_visible(css(".terms-dialog")) { tab.click(@last_button) }
  expect tab.count(css("dialog")) == 0
}

// This is what the edits should make of the example.
pub fn example_after(edits: [DialogEdit]) -> Choices {
  var plan = example_plan(), name = "Option 1"
  var home: Home? = none
  for made in edits {
    match made {
      :title => plan.courses[1].title = "Chemistry"
      :credits => plan.courses[1].credits = 2.5
      :mode => plan.courses[1].mode = :online
      :fee => plan.courses[1].fee = 200
      :late_add => plan.courses[1].added = plan.courses[1].dropped
      :new_course => plan.courses.push(Course { code: "ART", credits: 3 })
      :minimum => plan.terms.minimums.total = 15
      :flat_rate => plan.terms.tuition.flat_rate = 15_000
      :scholarship => _ = plan.terms.scholarships.remove(0)
      :option_name => name = "Wait"
      :home_currency => home = Home { code: "INR", rate: 83.1 }
      :new_student => {
        plan.student = ""
        plan.courses.clear()
        plan.terms.scholarships.clear()
        name = "Option 1"
        home = none
      }
    }
  }

  var choices = Choices(plan)
  choices.rename(1, name)
  choices.set_home(home)
  choices
}
