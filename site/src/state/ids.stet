// The ids of the elements that there are many of, so that one can be focused or scrolled to.
import ../rules/note { Place }
import ../rules/town { Office, Stop }

pub fn slip(index: Int) -> HtmlName { "slip-{index + 1}" }

pub fn postmark(place: Place) -> HtmlName { "stop-{place.slip + 1}-{place.position + 1}" }

pub fn cell(stop: Stop) -> HtmlName { "rule-{stop.office.name}-{stop.seal.name}" }

pub fn ministry(office: Office) -> HtmlName { "ministry-{office.name}" }

pub fn trail_stop(number: Int) -> HtmlName { "trail-{number}" }
