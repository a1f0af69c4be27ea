// Refusals that the server gives, and that the page also shows without having to ask.
pub const only_marketers_book = "Only marketers can book the banner. Ask an editor to make you one."
