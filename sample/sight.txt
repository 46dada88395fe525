a the
