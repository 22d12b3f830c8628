# The Storefront Next Friday

An HTTP service on Postgres that resolves scheduled banners for any moment and audience, and shows
each only while the products and offers that it mentions are available.
