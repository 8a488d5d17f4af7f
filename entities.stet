// Splits nested JSON replies into one table per entity type, combines partial copies of the same
// entity, and rebuilds nested views on request.

pub module

import ./src/schemas
import ./src/values

pub type EntityType = schemas.EntityType
pub type Schema = schemas.Schema
pub type SchemaError = schemas.SchemaError
pub type Shape = schemas.Shape

pub type Fields = values.Fields
pub type Ref = values.Ref
pub type Value = values.Value
