expect share(1, 1_000_000) == "<0.01%"
expect share(999_999, 1_000_000) == ">99.99%"
