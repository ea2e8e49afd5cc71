# nitrate

Forecasts aquarium nitrate under a repeating water change routine. SPEC.md says what it's for.
