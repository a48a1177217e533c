// The page's state: the phrase that's being built.
import ./rules/layout { Layout }
import ./rules/phrase

pub var text = "wild goose chase"

pub live layout = Layout(@text)
pub live problem = phrase.problem_with(@text)

pub fn set_text(typed: Str) { @text = typed }
