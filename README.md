# nuts
A No-U-Turn sampler for Stet. SPEC.md says what it's for.
