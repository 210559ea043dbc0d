# Headline Fitting Service

A UDP server that fits Devanagari headlines into byte and width limits.
