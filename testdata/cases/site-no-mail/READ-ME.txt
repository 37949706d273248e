The tapes are in the attic.
