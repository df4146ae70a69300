# namesurvey

Works out how each filename in an old Korean archive was encoded, and prints a readable catalog.
SPEC.md says what it's for.
