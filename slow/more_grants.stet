// Like test/many_grants.stet, for 2,000 grants with UUID keys. README.md says how to run it.
import /test/many_grants

fn main() { many_grants.recall_from(2_000, key_bytes: 36) }
