# spinal

A spinal code for Stet. It turns a message into an endless supply of signal levels, so that each message takes only as long as conditions require.
