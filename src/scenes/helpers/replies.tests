// Reads the server's replies, in short forms for a test to compare.
import json
import server/scenarios { Reply, anonymous }
import ./surveys { style_name }

// Its status and its code, as in "409 name_taken".
pub fn refusal(reply: Reply) -> Text { "{reply.status()} {reply.text_at("code")}" }

// It's a 400 that names the field, and whose message has the words in `why`.
pub fn is_bad_request(reply: Reply, field: Str, why: Str = "") -> Bool {
  reply.status() == 400 and reply.text_at("error").contains(why) and reply.text_at("field") == field
}

pub fn refuses_option(target: Str, option: Str) -> Bool {
  is_bad_request(anonymous().get(target), option, "{option}: isn't an option")
}

// Returns one field of each item of a list in a reply.
pub fn column(reply: Reply, list: Str, field: Str) -> List<Text> {
  List.filled_by(reply.int_at("{list}.size"), i => reply.json_at("{list}.{i}.{field}"))
}

// Returns two fields of each item, as in "51 200, 301 600".
pub fn pairs(reply: Reply, list: Str, first: Str, second: Str) -> Text {
  (firsts, seconds) = (column(reply, list, first), column(reply, list, second))
  List.filled_by(firsts.size, i => "{firsts[i]} {seconds[i]}").join(", ")
}

// Returns a text field of each item, as in "yes no".
pub fn words(reply: Reply, list: Str, field: Str) -> Text {
  column(reply, list, field).join(" ").replace(`"`, "")
}

pub fn site_names(page: Reply) -> Text { words(page, "items", "site.name") }

pub fn next_of(page: Reply) -> Text? { json.parse(page.body).at("next").opt_text() }

// Returns a list of a survey's styles by name, as in "[Salinar Moche]".
pub fn styles_at(reply: Reply, list: Str) -> Text {
  names = List.filled_by(reply.int_at("{list}.size"), i => style_name(reply.int_at("{list}.{i}")))
  "[{names.join(" ")}]"
}

// Each abandonment in a line: its earlier styles, its later ones, its verdict and its answers.
pub fn entries(reply: Reply) -> List<Text> {
  List.filled_by(reply.int_at("abandonments.size"), i => {
    earlier = styles_at(reply, "abandonments.{i}.between.earlier_styles")
    later = styles_at(reply, "abandonments.{i}.between.later_styles")
    verdict = reply.text_at("abandonments.{i}.verdict")
    answers = words(reply, "abandonments.{i}.readings", "answer")
    "{earlier} {later} {verdict}: {answers}"
  })
}
