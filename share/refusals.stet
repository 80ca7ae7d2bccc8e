// The code of a refusal after which the page asks what the paper may repeat.
pub const possible_repeat = "possible_repeat"
