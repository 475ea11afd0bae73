# marbling
A Stet package that applies drops, combs and swirls to floating ink. See SPEC.md.
