// Judges a truck's axle weights for a weigh station's C program.
