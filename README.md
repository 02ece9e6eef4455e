# series
Lazy formal power series over any field, as a Stet package. SPEC.md describes it.
