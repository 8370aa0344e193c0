// A decision for a test that has no server, and so no User.
pub const by_bea = Decision { user_id: "bea", name: "Bea", at: Moment.epoch() }
