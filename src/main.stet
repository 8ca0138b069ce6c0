import ./memory

fn main() {}
