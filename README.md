# Clean Downstream, Then Film

An HTTP service that dispatches sewer cleaning and camera crews along the flow. SPEC.md describes it.
