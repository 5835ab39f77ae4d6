# What Gets Backed Up

A web page, written in Stet, for choosing what goes into a backup. SPEC.md has the brief.
