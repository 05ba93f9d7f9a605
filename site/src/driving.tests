// Steps and questions that the page tests share.
import test_tabs { css }

pub fn cell(name: Str) -> Text { css(".target[data-cell={name}]") }
