paypal.shop
papyal.com
xn--pypal-4ve.com
rnicrosofft.co.uk
weather.org
vissa.net
visat.com
