# timealign

As-of joins, regular resampling and gap filling for irregular timestamped values of any type.
