# plane

Whole numbers in the plane: a Stet package for Gaussian and Eisenstein integers.
