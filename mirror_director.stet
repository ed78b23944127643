// Directs the download of one large file from several mirrors.
