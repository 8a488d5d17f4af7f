# entities

Splits nested JSON replies into one table per entity type, combines partial copies of the same
entity, and rebuilds nested views on request.
