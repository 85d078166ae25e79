// The command. It has nothing to drive until there's a store.
fn main() {}
