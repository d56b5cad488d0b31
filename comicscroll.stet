// Decides which strips of a long vertical comic to fetch, decode, sharpen or release. The program
// that calls it keeps the network, the decoder and the screen.
