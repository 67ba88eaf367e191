# Overtaken by a Newer Forecast
A TCP server that hands forecast bundles to surf clubs on slow links. SPEC.md describes it.
