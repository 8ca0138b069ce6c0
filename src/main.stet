import ./facts

fn main() {}
