// How a request can end.
import ./requests { Rule }

pub type Outcome = applied | unnecessary | refused

pub type Verdict =
  | applied
  | nothing_to_change
  | superseded
  | no_such_page
  | not_wikitext
  | no_such_parameter
  | breaks_markup
  | reverted(revision: Int, user: Text?)
  | suspended(rival: Rule)
  | wiki_refused(code: Text)
  | only_doubtful
  | redirect(target: Text)
  | no_matching_call
  | no_matching_parameter
  | unexpected(expected: Text, found: Text)
  | withdrawn

pub fn Verdict.outcome(self) -> Outcome {
  match self {
    :applied => :applied
    :nothing_to_change | :superseded => :unnecessary
    :no_such_page | :not_wikitext | :no_such_parameter | :breaks_markup => :refused
    :reverted(_, _) | :suspended(_) | :wiki_refused(_) | :unexpected(_, _) => :refused
    :only_doubtful | :redirect(_) | :no_matching_call | :no_matching_parameter => :refused
    :withdrawn => :refused
  }
}

pub fn Verdict.reason(self) -> Text? {
  match self {
    :applied => none
    :nothing_to_change => "nothing outside quoted code needs this change"
    :superseded => "a later request for this page undoes it"
    :no_such_page => "the page doesn't exist"
    :not_wikitext => "the page has no wikitext that can be read"
    :no_such_parameter => "no call of the template on this page has that parameter"
    :breaks_markup => "the new text would break the markup around it"
    :reverted(revision, user) => "{user else "someone"} reverted this change in revision {revision}"
    :suspended(rival) =>
      "this rule is suspended, since it and {rival.describe()} kept reversing each other"
    :wiki_refused(code) => "the wiki refused: {code}"
    :only_doubtful => "only text that may be quoted code needs this change"
    :redirect(target) => "the page is a redirect to {target}"
    :no_matching_call => "no call of the template on this page matches"
    :no_matching_parameter => "no matching call has that parameter"
    :unexpected(expected, found) => "expected \"{expected}\" but found \"{found}\""
    :withdrawn => "an operator withdrew this request"
  }
}
