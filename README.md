# Land use docket

A commission's docket service, which joins and severs petitions to reclassify land. It's an HTTP API
on Postgres. SPEC.md describes it, and NOTES.md lists its rules.
