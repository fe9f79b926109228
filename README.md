# Heavy Traffic by Prefix

An HTTP service that summarizes network traffic in bounded space, and reports the most specific
address blocks that are responsible for the load.
