import time { Date }

pub fn date(text: Str) -> Date { Date.parse(text) else panic("the test has a bad date") }
