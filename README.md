# Release calendar

An HTTP service that publishes a tiny statistics office's release calendar and bulletins.
